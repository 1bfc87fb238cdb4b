import icons { Icon }
import ./session

// The panel about whatever the viewer has chosen on the map.
pub view Card(title: Str, children: view()) {
  <section class="chosen panel">
    <header>
      <h2>{title}</h2>
      <button class="ghost icon small" aria-label="Close" on.click={session.choose(none)}>
        <Icon name={icons.x}/>
      </button>
    </header>
    children()
  </section>
}
