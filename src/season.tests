// Plays out days of trips and lock changes at random, beside a model of what really happens: what
// the padlock is set to, and which digits each person has come across.
import random
import server/scenarios { TestClient, wait }
import ./account { joined }
import ./changes
import ./club { Club, revealed }
import ./main { play }
import ./register
import ./trips

type Deed = book | look | hand_out | change_lock | report | cancel

// Changing the lock takes the right person on the right day, so it gets more chances.
const deeds: List<Deed> = Deed.all + [Deed.book, Deed.hand_out] + List.filled(4, Deed.change_lock)

data Walker {
  client: TestClient,
  trip_id: Text = "",  // their latest
  day: Int = 0,        // of that trip, or 0 if it was canceled
  seen_on_trip: List<Text> = [],
  seen_before: List<Text> = [],
}

data Season {
  club: Club,
  walkers: List<Walker>,
  today: Int = 1,
  on_padlock: Text = "4071",
  handed_out: List<Text> = [],
}

fn Season.has_trip(self, walker: Walker) -> Bool { @today <= walker.day }

fn Season.act(edit self, who: Int, deed: Deed) {
  walker = copy @walkers[who]
  errand = walker.client.send(Server.changes.mine()).first_where(it => it.outcome is :unconfirmed)
  match deed {
    :book if not @has_trip(walker) => @book(who)
    :look if @has_trip(walker) => @look(who)
    :hand_out if @has_trip(walker) => @hand_out(walker.trip_id)
    :change_lock if walker.day == @today and errand?.trip_id == walker.trip_id => {
      @look(who)
      @on_padlock = @handed_out.last() else panic("they were given one")
    }
    :report if errand is some(given) =>
      @club.report(walker.client, given.number, @handed_out[given.number - 1] == @on_padlock)
    :cancel if @has_trip(walker) => {
      walker.client.send(Server.trips.cancel(walker.trip_id))
      @walkers[who].day = 0
    }
    else => {}
  }
}

// The first walker always goes today, and the others tomorrow.
fn Season.book(edit self, who: Int) {
  edit walker = @walkers[who]
  walker.seen_before.append(replace(edit walker.seen_on_trip, []))
  walker.day = @today + min(who, 1)
  walker.trip_id = @club.approved(walker.client, walker.day, walker.day)
}

fn Season.look(edit self, who: Int) {
  edit walker = @walkers[who]
  shown: List<Text> = match revealed(walker.client, walker.trip_id) {
    :one(digits) => [digits]
    :both(old_digits, new_digits) => [old_digits, new_digits]
    :hidden | :out_of_date => []
  }

  expect shown.has(@on_padlock)
  walker.seen_on_trip.append(shown)
}

fn Season.hand_out(edit self, trip_id: Str) {
  if @club.warden.send(Server.register.one(@club.hut_id)).change is not none { return }
  digits = "{5000 + @handed_out.size}"
  @club.hand_out(trip_id, digits)
  @handed_out.push(digits)
}

// Whoever is at the hut sees the open padlock.
fn Season.sleep(edit self) {
  for edit walker in @walkers {
    if walker.day == @today { walker.seen_on_trip.push(@on_padlock) }
  }

  wait(24h, jumps: 2)
  @today += 1
}

fn Season.could_let_themselves_in(self) -> Int {
  @walkers.count(walker => {
    walker.seen_before.has(@on_padlock)
      or (walker.seen_on_trip.has(@on_padlock) and not @has_trip(walker))
  })
}

test "nobody is locked out, and the register never counts too few" with scenarios {
  set_time_limit(5m)
  seed = each(0..6)
  play(() => {
    walkers = ["Ann", "Bo", "Cy"].map(name => Walker { client: joined(name) })
    var season = Season { club: Club(), walkers }, dice = random.new(seed)
    for step in 1..=600 {
      season.act(dice.below(walkers.size), deeds[dice.below(deeds.size)])
      if step % 30 == 0 { season.sleep() }
      counted = season.club.warden.send(Server.register.one(season.club.hut_id)).past_visitors
      expect counted >= season.could_let_themselves_in()
    }

    // A season in which the lock never changed would show little.
    expect season.on_padlock != "4071"
  })
}
