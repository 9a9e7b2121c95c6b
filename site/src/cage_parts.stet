// What a cage's card and its page both show.
import ../../share/delivery { Delivery }
import ../../share/weeks { Week }
import ../../src/cages { CageView }
import ./pellets { PelletSize }
import ./words

// The first week whose boat hasn't gone.
pub fn next_delivery(cage: CageView) -> Delivery? {
  cage.plan.first_where(delivery => delivery.week >= weeks.next_boat(cage.today))
}

pub fn last_week(cage: CageView) -> Week { cage.plan[cage.plan.size - 1].week }

pub view OnHand(cage: CageView) {
  live stocks = cage.on_hand.filter(stock => stock.mg > 0)

  <div class="on-hand">
    for stock in @stocks key stock.pellet {
      <div>"{words.stock(stock.mg)} of "<PelletSize pellet={stock.pellet}/></div>
    }
    if @stocks.is_empty() { <div>"Nothing"</div> }
  </div>
}

// Says by how much each week's feed will fall short of what the fish need.
pub view ShortageWarnings(cage: CageView) {
  for i, short in cage.shortages key i {
    // An alert lays out its children in columns, so the sentence has to be just one.
    <p class="alert danger">
      <span>
        "The week of {words.week(short.week)} is {words.weight(short.mg)} of "
        <PelletSize pellet={short.pellet}/>
        " short."
      </span>
    </p>
  }
}

// It's shown from the Tuesday before the last boat, since a finished order can't be extended.
pub view Ending(cage: CageView) {
  last = last_week(cage)

  if cage.is_over or weeks.next_boat(cage.today) < last { return }

  <p class="alert warning ending">
    <span>
      "This order's last boat is {words.boat_day(last)}. "
      if cage.can_run_longer {
        "A later one must be chosen by {words.sunday(last)}. "
        if cage.may_change {
          <a href="/cages/{cage.id}/change" aria-label="Choose a later boat for {cage.order.name}">
            "Choose a later boat"
          </a>
        }
      } else {
        "It finishes on {words.sunday(last)}, and no order can run longer."
      }
    </span>
  </p>
}
