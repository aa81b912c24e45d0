// Who owns an imprint on a given day.
import json { Json }
import time { Date }

// The buyer owns the imprint from the start of this day.
pub data Sale is Json { date: Date, buyer_id: Int }

// The first owner has no start and a sale has no end, so there's one owner on every day, and no way
// to record a gap or an overlap. The sales may be in any order.
pub data Imprint is Json { id: Int, name: Text, first_owner_id: Int, sales: List<Sale> }

pub fn Imprint.owner_on(self, day: Date) -> Int {
  // It's the first owner until the first sale.
  claim if every sale in @sales { sale.date.day_number() > day.day_number() } {
    result == @first_owner_id
  }

  // After that, it's the buyer in the latest sale on or before the day.
  claim every sale in @sales {
    if is_latest_by(@sales, sale, day) { result == sale.buyer_id }
  }

  latest = @sales
    .filter(sale => sale.date.day_number() <= day.day_number())
    .max_by(sale => sale.date.day_number())
  latest?.buyer_id else @first_owner_id
}

// The database allows an imprint one sale a day, so there's such a sale once there has been any.
spec fn is_latest_by(sales: [Sale], sale: Sale, day: Date) -> Bool {
  sale.date.day_number() <= day.day_number() and every other in sales {
    other == sale or not (sale.date.day_number() <= other.date.day_number() <= day.day_number())
  }
}
