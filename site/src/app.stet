import ./views/floor { Floor }

view Page() {
  <main class="dark">
    <header><h1>"Widening Circles " <small>"Patience"</small></h1></header>
    <div class="middle"><Floor/></div>
  </main>
}
