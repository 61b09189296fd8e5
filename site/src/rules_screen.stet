// Today's rules, as one panel for each chute.
import ../../share/chutes { Chute }
import ../../src/materials { Material }
import ./layout { Shell }

view RulesScreen() at "/" in Shell {
  live all_materials = await Server.materials.list()

  <title>"Chute rules"</title>
  <header>
    <hgroup><h1>"Chute rules"</h1><p>"Where each material goes today."</p></hgroup>
  </header>
  <div class="chutes">
    for chute in Chute.all {
      <ChutePanel chute={chute} sent_here={@all_materials.filter(it => it.chute == chute)}/>
    }
  </div>
}

view ChutePanel(chute: Chute, sent_here: [Material]) {
  <article class="chute-panel chute-{chute.name}">
    <h2>{chute.label}</h2>
    if sent_here.is_empty() { <p class="muted">"Nothing goes down this chute."</p> }
    <ul>
      for material in sent_here {
        <li><h3>{material.name}</h3><p class="muted">{material.tip}</p></li>
      }
    </ul>
  </article>
}
