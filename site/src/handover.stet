// Gives the maker a link that opens their gate as a heap of parts.
import browser
import icons { Icon }
import widgets/dialog
import ./gate { Gate }
import ./link
import ./stage { Cutout }

pub view Handover(gate: Gate, on.close) {
  var page_address = window.location.origin + window.location.pathname
  var outcome = ""
  live token = link.token_for(gate)
  live address = "{@page_address}?heap={@token}"

  fn copy_link() {
    is_copied = await Clipboard.write(@address)
    @outcome = if is_copied {
      "Copied."
    } else {
      "This browser wouldn't copy it. Select the link instead."
    }
  }

  <dialog.Dialog class="handover" aria-label="Hand it to a friend" on.close={on.close()}>
    <h2>"Hand it to a friend"</h2>
    <p>"They get the empty frame and this heap, and have to work out how it all slides back in."</p>
    <div class="heap">
      for piece in gate.pieces.sorted_by(piece => Int(piece.wood)) {
        <span data-wood={piece.wood.name}><Cutout piece={piece}/></span>
      }
    </div>
    <div class="row">
      <input readonly aria-label="Link" value={@address}/>
      <button class="primary" autofocus on.click={await copy_link()}>
        <Icon name={icons.link}/>"Copy link"
      </button>
    </div>
    <footer class="row">
      <span role="status">{@outcome}</span>
      <a class="button end" href="?heap={@token}">"Try it yourself"</a>
      <button on.click={on.close()}>"Done"</button>
    </footer>
  </dialog.Dialog>
}
