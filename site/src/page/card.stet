import icons { Icon }
import ./cursor
import ./pointer { RecurringButton }
import ./session

// The panel about whatever the viewer has chosen. It keeps the arrow keys, for its
// slider and for scrolling.
pub view Card(title: Str, children: view()) {
  <section
    class="chosen panel"
    on.keydown={if cursor.is_moved_by(event) { event.stop_propagation() }}
  >
    <header>
      <h2>{title}</h2>
      <RecurringButton
        id="close-card"
        class="ghost icon small"
        aria-label="Close"
        on.click={session.close_card()}
      >
        <Icon name={icons.x}/>
      </RecurringButton>
    </header>
    children()
  </section>
}

// One line of a card's `dl.facts`.
pub view Fact(name: Str, figure: Str) {
  <div><dt>{name}</dt><dd>{figure}</dd></div>
}
