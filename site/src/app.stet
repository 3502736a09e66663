view Page() {
  <main class="flow narrow"><h1>"Shared Car Agreement"</h1></main>
}
