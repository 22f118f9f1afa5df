import ./board { Board }

view Page() {
  <main class="dark" style.width="860px"><Board/></main>
}
