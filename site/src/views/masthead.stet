// The bar along the top of the page.
import icons { Icon }
import ../store
import ./ranch_menu { RanchMenu }

pub view Masthead() {
  <header class="masthead">
    <h1><Icon name={icons.cloud_sun_rain}/>"Waiting for Rain"</h1>
    <p class="wide-only">{store.ranch.name}</p>
    <div class="tools">
      <button
        class="ghost icon"
        aria-label="Undo"
        data-tip="Undo"
        disabled={not store.can_undo}
        on.click={store.undo()}
      >
        <Icon name={icons.undo_2}/>
      </button>
      <button
        class="ghost icon"
        aria-label="Redo"
        data-tip="Redo"
        disabled={not store.can_redo}
        on.click={store.redo()}
      >
        <Icon name={icons.redo_2}/>
      </button>
      <RanchMenu/>
    </div>
  </header>
}
