// The offer to undo a member's latest deletion.
import calls { CallError }
import icons { Icon }
import locale
import widgets/toasts
import ../../src/undo { Offer }

pub view UndoOffer(offer: Offer?) {
  // This is there even when it's empty, so that a screen reader hears an offer arrive.
  <div class="offer" role="status">
    if offer is some(made) {
      <div class="card">
        <p>
          "Deleted your wait at " <strong>{made.counter_name}</strong> " on "
          <span class="unbroken">"{locale.date(made.date)},"</span>
          " "
          <span class="unbroken">"{locale.time(made.joined)}."</span>
        </p>
        <button on.click={await bring_back(made)}><Icon name={icons.undo_2}/>"Undo"</button>
      </div>
    }
  </div>
}

fn bring_back(offer: Offer) {
  await Server.undo.accept(offer.wait_id, offer.expires)
  toasts.show("Your wait is back.", kind: :success)
}
