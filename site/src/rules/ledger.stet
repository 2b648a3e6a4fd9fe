// What it means for a day's books to be right. These are only for claims, and share no code or
// figures with the till, so that a slip there can't hide here.
import ./day { Day }
import ./harbor { tide_at }
import ./kind { Kind }
import ./post { Parcel }
import ./reach { comes_close }
import ./ride { Load }
import ./shift { Handover }

pub spec fn is_collected(parcels: [Parcel], id: Int) -> Bool {
  0 <= id < parcels.size and parcels[id].place is not :waiting(_)
}

pub spec fn is_delivered(parcels: [Parcel], id: Int) -> Bool {
  0 <= id < parcels.size and parcels[id].place is :delivered(_)
}

// A parcel has been paid for once at each end that it has got past, and not otherwise.
pub spec fn pays_each_end_once(ledger: [Handover], parcels: [Parcel]) -> Bool {
  every id: Int {
    ledger.count(it => it.id == id and not it.is_delivery) == Int(is_collected(parcels, id))
      and ledger.count(it => it.id == id and it.is_delivery) == Int(is_delivered(parcels, id))
  }
}

pub spec fn fee_due(kind: Kind, waited_ms: Int) -> Int {
  plain = max(20 - waited_ms / 3000, 10)
  if kind == :express and waited_ms <= 15_000 {
    50
  } else if kind == :crate {
    2 * plain
  } else {
    plain
  }
}

// The chair was close to the parcel's own stop, at the tide of that moment, and the pay was the fee
// times the streak. Only a crate that's being delivered weighs its chair down.
pub spec fn is_fair(entry: Handover, parcel: Parcel, day: Day) -> Bool {
  fee = if entry.is_delivery { fee_due(parcel.kind, entry.time_ms - parcel.posted_ms) } else { 2 }
  load = if entry.is_delivery and parcel.kind == :crate { Load.heavy } else { Load.light }
  entry.stop == (if entry.is_delivery { parcel.to } else { parcel.from })
    and comes_close(entry.chair, load, entry.stop, tide_at(day, entry.time_ms), entry.speed)
    and 1 <= entry.streak <= 5
    and entry.pay == fee * entry.streak
}

// The streak that the first `count` entries leave running at some later time.
pub spec fn streak_after(ledger: [Handover], count: Int, time_ms: Int) -> Int {
  if 0 < count <= ledger.size and time_ms <= ledger[count - 1].time_ms + 2000 {
    ledger[count - 1].streak
  } else {
    0
  }
}
