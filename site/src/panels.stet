// The words, figures and buttons that lie above and below the cross-section.
import icons { Icon }
import ./flood { flood_count }
import ./game { Pace }
import ./orders { Order }
import ./report { BoilReport, Report }

pub view Heading(now: Report) {
  <header>
    <div class="story">
      <h1>"Sandbags and Sand Boils"</h1>
      <p role="status">{now.news}</p>
      if now.offers_fill {
        <small>
          "Click a tunnel to fill it there, or the field or the crest to lay a bag. Right-click takes one back."
        </small>
      } else if now.takes_orders {
        <small>"Click the field or the crest to lay a bag. Right-click takes one back."</small>
      }
      <Controls now={now}/>
      // This comes and goes with the focus, so it's last, where it can't move a button.
      <small id="keys">
        "← and → choose a place, Enter lays a bag, and Backspace takes it back."
      </small>
    </div>
    <Figures now={now}/>
  </header>
}

view Controls(now: Report) {
  <div class="row">
    <div class="segmented" role="group" aria-label="Pace">
      for pace in Pace.all {
        <button class="small" aria-pressed={game.pace == pace} on.click={game.set_pace(pace)}>
          {pace.label}
        </button>
      }
    </div>
    for at, way in now.ways_on key way {
      <button class="small" class.primary={at == 0} on.click={game.ask(:go_on(way))}>
        {way.label}
      </button>
    }
  </div>
}

view Figures(now: Report) {
  <div class="figures">
    <section id="river">
      <h2>"Flood {now.number} of {flood_count}"</h2>
      <strong>{now.river}</strong>
      <small>{now.forecast}</small>
      <progress
        aria-label="How much of the flood has passed"
        max="100"
        value={now.percent_passed}
      ></progress>
    </section>
    <section id="grains">
      <h2>"Grains missing"</h2>
      <strong>"{now.missing}"</strong>
      <small>"{now.heaped} at the outlets"</small>
      <small>"{now.in_water} in the water"</small>
    </section>
    <section id="bags">
      <h2>"Bags left"</h2>
      <strong>"{now.stock.pile}"</strong>
      <small>"{now.stock.stacks.sum()} laid"</small>
      <small>"{now.stock.torn} torn"</small>
      <small>"{now.stock.buried} buried"</small>
    </section>
  </div>
}

// In a wide window, each card sits right under the place that it's about.
pub view Cards(now: Report) {
  <div class="cards">
    <section id="crest" class.urgent={now.crest is not :high_enough}>
      <h2>"Crest"</h2>
      <p>{now.crest.label}</p>
      <small>{now.crest_top}</small>
      <footer>
        <OrderButton now={now} order={:raise_crest} label="Raise the crest">"Raise"</OrderButton>
        <OrderButton now={now} order={:clear_crest} label="Clear the crest">
          <Icon name={icons.undo_2}/>
        </OrderButton>
      </footer>
    </section>
    for boil in now.boils { <BoilCard now={now} boil={boil}/> }
  </div>
}

view BoilCard(now: Report, boil: BoilReport) {
  name = boil.outlet.label.lower_ascii()
  is_urgent = boil.tunnel is none and boil.condition is :straining | :muddy

  <section class="at-{boil.outlet.name}" class.urgent={is_urgent}>
    <h2>{boil.outlet.label}</h2>
    <p>{boil.tunnel else boil.condition.label}</p>
    <small>{boil.grains.with_noun("grain", "grains")}</small>
    <footer>
      if now.offers_fill {
        <button
          aria-label="Fill the {name}"
          data-tip="Bury a bag to fill this tunnel, from its far end."
          data-tip-side="right"
          disabled={not boil.can_fill}
          on.click={game.ask(:fill(boil.outlet))}
        >
          "Fill"
        </button>
      }
      <OrderButton now={now} order={:ring(boil.outlet)} label="Ring the {name}">"Ring"</OrderButton>
      <OrderButton now={now} order={:lay(boil.outlet.slot())} label="Cap the {name}">
        "Cap"
      </OrderButton>
      <OrderButton now={now} order={:clear(boil.outlet)} label="Clear the {name}">
        <Icon name={icons.undo_2}/>
      </OrderButton>
    </footer>
  </section>
}

table tip_for(order: Order) -> Str {
  :ring(_)     => "Add a course of bags round it. The pool inside pushes back on the flow."
  :lay(_)      => "Lay a bag right on top. That stops it, but the pressure goes elsewhere."
  :raise_crest => "Lay a bag on top of the bank."
  else         => "Take these bags back."
}

view OrderButton(now: Report, order: Order, label: Str, children: view()) {
  <button
    aria-label={label}
    data-tip={tip_for(order)}
    disabled={not now.takes_orders or not order.would_change(now.stock)}
    on.click={game.give(order)}
  >
    children()
  </button>
}
