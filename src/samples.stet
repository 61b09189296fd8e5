// Loads the sample data into an empty library.
import calls
import server/backend { After, Password, Staff, Tx }
import server/members
import ./sample_data { SampleMaterial, SampleTrainer, SampleTub }
import ./state { database, Material, Stamp, State, Tub }

// The lead chooses the trainers' password, so that no server has one that a stranger could look up.
export mutation load(_: Staff, password: Password) -> After<Samples, ()> {
  After(Samples { password: backend.hash_password(password, database) })
}

data Samples { password: members.PasswordHash }

Samples is backend.Change {
  fn save(self, _: Staff, edit db: State, edit tx: Tx) {
    if db.materials.size() > 0 or db.tubs.size() > 0 {
      fail calls.invalid("The samples can only be loaded into an empty library.")
    }

    add_materials(edit db)
    for sample in SampleTub.all {
      invariant db.is_valid()

      add_tub(edit db, sample, Stamp { user_id: tx.user_id, at: tx.now })
    }

    for trainer in SampleTrainer.all {
      member = members.add_account(edit tx, "{trainer.name}@example.com", @password, database)
      db.set_name(member.id, trainer.full_name)
    }
  }
}

// A sample material's id is the name of its case.
fn add_materials(edit db: State) {
  for sample in SampleMaterial.all {
    material = Material {
      name: sample.label,
      tip: sample.tip(),
      shape: sample.shape,
      color: sample.color,
      chute: sample.chute,
    }

    db.materials.insert(sample.name, material)
  }
}

fn add_tub(edit db: State, sample: SampleTub, confirmed: Stamp) {
  claim if (old db).is_valid() { db.is_valid() }

  contents = sample.contents().map(material => Text(material.name))
  var tub = Tub {
    name: sample.label,
    about: sample.about,
    color: sample.color,
    contents,
    confirmed,
  }

  tub.card = db.correct_card(tub, confirmed.at)
  _ = db.add_tub(tub)
}
