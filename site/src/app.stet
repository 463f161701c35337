// One Potato Too Many: a game in which the llamas walk only while the extra potato is in the air.
import ./cloth { Cloth }
import ./game

view Page() {
  <main class="light">
    <header>
      <hgroup>
        <h1>"One Potato Too Many"</h1>
        <p>{game.pass.title}</p>
      </hgroup>
    </header>
    <Cloth/>
  </main>
}
