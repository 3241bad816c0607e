import ./stage { Stage }

view Page() {
  <div class="circus dark">
    <header><h1>"A Waist Full of Hoops"</h1></header>
    <main><Stage/></main>
  </div>
}
