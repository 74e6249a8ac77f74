view Page() {
  <main class="flow narrow"><h1>"Dipping for Rock Candy"</h1></main>
}
