// The materials that the plant sorts. Each has one rule, which is the chute that it goes down.
import server/backend { User }
import ../share/chutes { Chute }
import ./state { State }

pub data Material { key id: Text, name: Text, tip: Text, chute: Chute }

fn Material.new(id: Str, saved: state.Material) -> Material {
  Material { id, name: saved.name, tip: saved.tip, chute: saved.chute }
}

export query list(_user: User, db: State) -> List<Material> {
  db.materials.all().map(row => Material(row.key(), row.value()))
}
