// The stored data, and the rules that it follows. Rows are kept in memory, and each change is
// synced to a log on disk before its response is sent.
import server/saved_state { Tx }
import server/store
import ./calendar { MarketDays }
import ./geography { Area, Position }

// The members' role that the office has. Promoters have 0.
pub const office_role = 1

pub type SpotName = Text
  where not it.is_blank() and it.char_count() <= 120, "must be 1 to 120 characters"

pub data Spot {
  name: SpotName,
  area: Area,
  position: Position,
  market_days: MarketDays = [],
  is_open: Bool = true,
}

pub data SpotIndexes { area: store.Index<Text> }

pub SpotIndexes is store.Indexes<Text, Spot> {
  fn add_keys(edit self, _id: Text, spot: Spot) { @area.add(spot.area) }
}

// The members' library has a promoter's name and password, under the same id.
pub data Promoter { area: Area }

pub type State {
  pub spots: store.Table<Text, Spot, store.InMemory, SpotIndexes> = store.Table(),
  pub promoters: store.Table<Text, Promoter> = store.Table(),
}

pub State is store.Tables

pub const database = saved_state.Database<State>.new()

pub State is saved_state.Stored {
  keeps_members = true

  // This runs after every change, whichever route made it. If a rule is broken, nothing is saved.
  fn rules(before: State, after: State, edit tx: Tx) {
    State { spots, promoters } = after  // A new table won't compile until it's listed here.
    is_office = tx.role >= office_role

    keeps_office_rows = spots.all_changes(before.spots, (_, _, _) => false)
      and promoters.all_changes(before.promoters, (_, _, _) => false)
    tx.guard_rule("only the office changes spots and promoters", is_office or keeps_office_rows)
  }
}
