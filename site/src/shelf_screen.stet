// The shelf, with a tile for each tub.
import text_search
import ../../src/account
import ../../src/materials
import ../../src/samples
import ../../src/tubs { Tub }
import ./drawings { TubPicture }
import ./layout { Field }
import ./shell { Shell }
import ./tub_forms { NewTubButton }
import ./tub_parts { Badges, BorrowButton, is_flagged }

table Filter | label: Str {
  everything | "All"
  ready      | "Ready"
  out        | "On loan"
  flagged    | "Flagged"
}

fn Filter.admits(self, tub: Tub) -> Bool {
  match self {
    :everything => true
    :ready => tub.is_ready
    :out => tub.loan is not none
    :flagged => is_flagged(tub)
  }
}

view ShelfScreen(edit search: Text = "", edit show: Filter = :everything) at "/" in Shell {
  live all_tubs = await Server.tubs.list()
  live is_lead = await Server.account.is_lead()
  live found = @all_tubs.filter(tub => matches(tub, @search))
  live shown = @found.filter(tub => @show.admits(tub))

  <title>"The shelf"</title>
  <header>
    <hgroup><h1>"The shelf"</h1><p>"Pick a tub of real packaging for your new sorters."</p></hgroup>
    if @is_lead { <NewTubButton/> }
  </header>
  if @all_tubs.is_empty() {
    <EmptyShelf is_lead={@is_lead}/>
    return
  }
  <div class="row toolbar">
    <div class="segmented" role="group" aria-label="Which tubs to show">
      for filter in Filter.all {
        <button aria-pressed={filter == @show} on.click={@show = filter}>
          "{filter.label} {@found.count(tub => filter.admits(tub))}"
        </button>
      }
    </div>
    <input
      type="search"
      aria-label="Search"
      placeholder="Search by tub or material"
      value={edit @search}
    />
  </div>
  if @shown.is_empty() { <p class="empty">"No tubs match."</p> }
  <ul class="tiles">
    for tub in @shown { <Tile tub={tub}/> }
  </ul>
}

fn matches(tub: Tub, search: Str) -> Bool {
  wanted = search.trim()
  text_search.contains("Tub {tub.number} {tub.details.name}", wanted)
    or tub.pieces.any(piece => text_search.contains(piece.details.name, wanted))
}

view Tile(tub: Tub) {
  <li class="tile">
    <TubPicture tub={tub}/>
    <div class="tile-text">
      <h2><a href="/tubs/{tub.number}">{tub.details.name}</a></h2>
      <p class="holds muted">{tub.pieces.map(piece => piece.details.name).join(", ")}</p>
      <footer>
        <Badges tub={tub}/>
        if tub.is_ready { <BorrowButton tub={tub}/> }
      </footer>
    </div>
  </li>
}

view EmptyShelf(is_lead: Bool) {
  live all_materials = Server.materials.list()

  <p class="empty">
    if is_lead {
      "The shelf is empty. Add your materials under Rules, and then pack the first tub."
    } else {
      "The shelf is empty. The quality lead hasn't packed any tubs yet."
    }
  </p>
  if is_lead and @all_materials?.size == 0 {
    <form class="card samples" on.submit={await Server.samples.load(form)}>
      <h2>"Or try it with samples"</h2>
      <p class="muted">
        "You get 8 tubs, 16 materials and three trainers, who sign in as amara@example.com, bruno@example.com and chen@example.com."
      </p>
      <Field
        label="A password for the sample trainers"
        name="password"
        type="password"
        required
        autocomplete="new-password"
      />
      <button class="primary">"Load the samples"</button>
    </form>
  }
}
