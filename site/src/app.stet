import router
import site
import widgets/tooltips
import ./garden { Textures }
import ./rebuild_view { Rebuild }
import ./second_press { ignore_second_presses }
import ./workshop { Workshop }

const config = site.Config { base: "./" }

// A link with a heap in it is for a friend, and never touches the gate that they're carving.
live heap = router.query("heap")

view Page() {
  <div
    class="page"
    on.mount={ignore_second_presses()}
    on.keydown={if @heap is none { workshop.hear_shortcut(event) }}
  >
    <Textures/>
    if @heap is some(token) { <Rebuild token={token}/> } else { <Workshop/> }
    <tooltips.Tooltips/>
  </div>
}
