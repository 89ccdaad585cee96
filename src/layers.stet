// Draws an amount from deposit layers in turn, and prices each draw.
import json { Json }
import time { Date }
import ./money { Amount, Money, Rate }
import ./schedules { Schedule }

// What's left of one deposit, which is known by its number in the contract.
pub data Layer { deposit: Int, paid_on: Date, left: Amount, schedule: Schedule }

// The part of a withdrawal that comes from one layer.
pub data Draw is Json {
  deposit: Int,
  paid_on: Date,
  amount: Amount,
  completed_years: Size,
  rate: Rate,
  charge: Money,
}

// The draw costs its amount times the schedule's rate for its age, rounded down to the cent.
pub spec fn is_priced(draw: Draw, schedule: Schedule, on: Date) -> Bool {
  schedules.has_completed(draw.paid_on, on, draw.completed_years)
    and draw.rate
      == (if draw.completed_years < schedule.size { schedule[draw.completed_years] } else { 0 })
    and money.is_rounded_down(draw.charge.units, draw.amount.units, draw.rate)
    and draw.charge <= draw.amount
}

spec fn is_from(draw: Draw, layer: Layer, on: Date) -> Bool {
  draw.deposit == layer.deposit
    and draw.paid_on == layer.paid_on
    and draw.amount <= layer.left
    and is_priced(draw, layer.schedule, on)
}

fn Layer.draw(self, amount: Amount, on: Date) -> Draw {
  require amount <= @left and @paid_on <= on
  claim result.amount == amount and is_from(result, self, on)

  completed_years = schedules.completed_years(@paid_on, on)
  rate = schedules.rate_after(@schedule, completed_years)
  charge = money.share(amount, rate)
  Draw { deposit: @deposit, paid_on: @paid_on, amount, completed_years, rate, charge }
}

// Takes `wanted` from the layers in their order, and empties each before it touches the next. If
// they hold less than that, it empties them all.
pub fn draw_in_order(layers: [Layer], wanted: Money, on: Date) -> List<Draw> {
  require every layer in layers { layer.paid_on <= on }
  claim result.sum(draw => draw.amount) == min(wanted, layers.sum(layer => layer.left))
  claim result.size <= layers.size
  claim every at, draw in result { is_from(draw, layers[at], on) }
  claim every at in 0..result.size - 1 { result[at].amount == layers[at].left }
  claim if result.sum(draw => draw.amount) < wanted {
    result.size == layers.size and every at, draw in result { draw.amount == layers[at].left }
  }

  var draws = List<Draw>(), unmet = wanted
  for at, layer in layers {
    invariant draws.size == at and draws.sum(draw => draw.amount) + unmet == wanted

    // Only the draw that meets what's wanted can leave anything in its layer.
    invariant every done, draw in draws {
      draw.amount == layers[done].left or (done == at - 1 and unmet == 0)
    }

    if unmet == 0 { break }
    amount = min(unmet, layer.left)
    draws.push(layer.draw(amount, on))
    unmet -= amount
  }

  draws
}
