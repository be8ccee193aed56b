// The routes that show the model.
import json { Json }
import server/http { Request, SignedIn }
import server/store
import server/verbs { Verbs }
import ./access
import ./geometry { Building }
import ./hidden_points { HiddenPoint }
import ./hidden_stretches { HiddenStretch }
import ./items { Point, Stretch, Tower }
import ./layout { Stamped }
import ./state { database }

pub fn add_routes(edit router: http.Router<Text>) {
  router.read("GET /model", show_model)
  router.read("GET /hidden", show_hidden)
}

// Each item is in the form that an edit's `from` takes.
data ModelReply is Json {
  buildings: Map<Text, Building>,
  towers: Map<Text, Tower>,
  points: Map<Text, Point>,
  stretches: Map<Text, Stretch>,
}

fn show_model(caller: SignedIn<Text>, request: Request) -> ModelReply {
  database.read(request, state => {
    access.permit(state, caller.id, :look)
    layout = state.model.layout
    ModelReply {
      buildings: by_name(layout.buildings),
      towers: by_name(layout.towers),
      points: by_name(layout.points),
      stretches: by_name(layout.stretches),
    }
  })
}

fn by_name<T: Copy + Owned>(rows: store.Table<Text, Stamped<T>>) -> Map<Text, T> {
  Map.of(rows.all().to_list(), ((name, row)) => (name, row.item))
}

data HiddenReply is Json { hidden: List<HiddenPoint>, hidden_stretches: List<HiddenStretch> }

fn show_hidden(caller: SignedIn<Text>, request: Request) -> HiddenReply {
  database.read(request, state => {
    access.permit(state, caller.id, :look)
    HiddenReply {
      hidden: hidden_points.list(state.model),
      hidden_stretches: hidden_stretches.list(state.model),
    }
  })
}
