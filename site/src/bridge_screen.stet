// One bridge and its limits.
import ../../share/length { feet_and_inches }
import ../../src/bridges
import ./layout { Shell }
import ./limits_table { LimitsTable }

view BridgeScreen(id: Text) at "/bridges/{id}" in Shell {
  live bridge = await Server.bridges.one(id)
  live label = @bridge.label

  <title>{@label.name}</title>
  <header>
    <hgroup>
      <h1>{@label.name}</h1>
      <p>"{@label.number} · {@label.road} · {feet_and_inches(@bridge.rating.length)} long"</p>
    </hgroup>
  </header>
  <section>
    <h2>"Current limits"</h2>
    <LimitsTable rating={@bridge.rating}/>
  </section>
}
