import ./stage { Stage }

view Page() {
  <main>
    <h1>"The Winter Herd"</h1>
    <Stage/>
  </main>
}
