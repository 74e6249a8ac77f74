// Which orders have been filled, and what to make next.
import json { Json }
import ./order { Flavor, Order, Stars }

// What's on the stove: an order, or candy that's made for its own sake.
pub type Job = order(Order) | free(Flavor)

pub fn Job.as_order(self) -> Order? {
  match self {
    :order(order) => order
    :free(_) => none
  }
}

pub fn Job.flavor(self) -> Flavor {
  match self {
    :order(order) => order.flavor
    :free(flavor) => flavor
  }
}

// The most stars that each order has earned.
pub data Progress { stars: Map<Order, Stars> = Map() }
Progress is Json { stars as "best" }

pub fn Progress.stars_of(self, order: Order) -> Stars { @stars.get(order) else 0 }
pub fn Progress.total_stars(self) -> Int { Order.all.sum(order => @stars_of(order)) }

pub fn Progress.record(edit self, order: Order, stars: Stars) {
  claim @stars_of(order) == max(old @stars_of(order), stars)
  claim every other: Order {
    other == order or @stars_of(other) == (old self).stars_of(other)
  }

  @stars[order] = max(@stars_of(order), stars)
}

// The stars that one try at an order has earned.
pub data Rating { order: Order, stars: Stars }
Rating is Json

pub fn Progress.raised_to(self, ratings: [Rating]) -> Progress {
  // No star is lost, and none is made up.
  claim every order: Order { result.stars_of(order) >= @stars_of(order) }
  claim every rating in ratings { result.stars_of(rating.order) >= rating.stars }
  claim every order: Order {
    result.stars_of(order) == @stars_of(order) or any rating in ratings {
      rating.order == order and rating.stars == result.stars_of(order)
    }
  }

  var raised = self
  for rating in ratings { raised.record(rating.order, rating.stars) }
  raised
}

// The first order that's still open, or free play once they're all filled.
pub fn Progress.next_job(self) -> Job {
  claim match result {
    :order(next) => @stars_of(next) == 0
      and every order: Order { Int(order) >= Int(next) or @stars_of(order) > 0 }
    :free(_) => every order: Order { @stars_of(order) > 0 }
  }

  if Order.all.first_where(order => @stars_of(order) == 0) is some(order) {
    :order(order)
  } else {
    :free(:rose)
  }
}

test "the next job is the first open order, and free play after the last" {
  var progress = Progress {}
  progress.record(:hoarfrost, 2)
  expect progress.next_job() == :order(:first_taste)
  progress.record(:first_taste, 3)
  expect progress.next_job() == :order(:pebbles)
  for order in Order.all { progress.record(order, 1) }
  expect progress.next_job() == :free(:rose) and progress.total_stars() == 11
}
