import ./hoop { Hoop }

view Page() {
  <div class="app">
    <header class="bar"><h1>"Topstitch"</h1></header>
    <main class="table"><Hoop/></main>
  </div>
}
