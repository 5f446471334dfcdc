view Page() {
  <main class="flow"><h1>"Last On, First Off"</h1></main>
}
