import ./views/stage { Stage }

view Page() {
  <div class="app">
    <main class="designer">
      <Stage/>
    </main>
  </div>
}
