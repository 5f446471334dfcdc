import ./board { Board }
import ./play/prompt { Prompt }
import ./play/scoreboard { Scoreboard }

view Page() {
  <main class="game">
    <header class="masthead">
      <h1>"Last On, First Off"</h1>
    </header>
    <div class="stage"><Board/></div>
    <div class="panel">
      <Prompt/>
      <Scoreboard/>
    </div>
  </main>
}
