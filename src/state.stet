// The stored data. Each change is synced to disk before its response is sent.
import server/rules
import server/saved_state { Tx }
import server/store
import ./allowance
import ./polygons { Polygon }

pub type Name = Text where 1 <= it.char_count() <= 200

// Only what the viewer sent is stored. Pieces, boxes and tiles are worked out from it when needed.
pub data Region { name: Name, polygon: Polygon }

pub type State {
  pub regions: store.Table<Text, Region> = store.Table(),  // by id
  pub allowance: allowance.Saved = allowance.Saved {},
}

pub State is store.Tables

pub const database = saved_state.Database<State>.new()

pub fn save_allowance(record: allowance.Saved) {
  database.change(rules.no_caller(), (state, tx) => {
    tx.allow_when_full()  // so that tiles are still fetched when regions have filled the memory
    state.allowance = record
  })
}

pub State is saved_state.Stored {
  fn rules(before: State, after: State, edit tx: Tx) {
    State { regions, allowance: _ } = after

    // A viewer that's paging through a region's tiles relies on this.
    none_edited = regions.all_changes(before.regions, (_, old_region, new_region) => {
      old_region is none or new_region is none
    })

    kept_none_edited = tx.keeps_rule("a saved region never changes", none_edited)
    proved require kept_none_edited
  }
}
