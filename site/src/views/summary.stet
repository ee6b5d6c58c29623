// The figures for the whole cartridge.
import ../project

pub view Summary() {
  <dl class="figures">
    <Figure name="switches" label="Bank switches a second" number={project.switches}/>
    <Figure name="used" label="Bytes used" number={project.banks.sum(map => map.used)}/>
    <Figure name="free" label="Bytes free" number={project.banks.sum(map => map.free)}/>
    <Figure
      name="gap"
      label="Largest gap"
      number={project.banks.map(map => map.largest_gap()).max() else 0}
    />
  </dl>
}

view Figure(name: Literal, label: Str, number: Int) {
  <div><dt>{label}</dt><dd id={name}>{number.with_commas()}</dd></div>
}
