import ./views/chart { Chart }

view Page() {
  <main>
    <h1>"Air path through cooling"</h1>
    <section class="panel"><Chart/></section>
  </main>
}
