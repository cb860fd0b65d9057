import site
import ./garden { Textures }
import ./patterns { Pattern }
import ./sliding { home }
import ./stage { Plank, Stage }

const config = site.Config { base: "./" }

view Page() {
  live gate = Pattern.leaky_latch.gate()

  <div class="page">
    <Textures/>
    <header class="masthead">
      <hgroup>
        <h1>"Cut a Puzzle Gate"</h1>
        <p>"Carve it so that it only comes apart in your secret order."</p>
      </hgroup>
    </header>
    <main class="room">
      <div class="scene">
        <Stage gate={@gate} role="img" aria-label="The gate">
          for turn, piece in @gate.pieces { <Plank piece={piece} at={home} label="{turn + 1}"/> }
        </Stage>
      </div>
    </main>
  </div>
}
