// Every byte of one bank, including the pieces that are too small to see on the board.
import ../project
import ../rules/bank_map { BankMap }
import ../words/numbers { bytes_text, hex }
import ./piece_link { PieceLink }
import ./sidebar { Details }

pub view BankPanel(map: BankMap) {
  live hardware = project.current.cartridge

  <Details title="Bank {map.bank}">
    <p class="muted">
      if @hardware.is_fixed(map.bank) {
        "It's fixed, so all code can see it."
      } else {
        "It takes turns with the other switchable banks."
      }
    </p>
    <p id="bank-sum">
      "{map.used.with_commas()} used + {map.free.with_commas()} free = {bytes_text(@hardware.bank_size)}"
    </p>
    <ul id="spans" class="lines">
      for span in map.spans key span.address {
        <li>
          <span>
            <span class="mono muted">"{hex(span.address)} "</span>
            if span.owner is some(id) {
              <PieceLink id={id}/>
            } else {
              <em class="muted">"free"</em>
            }
          </span>
          <span class="mono">" {span.size.with_commas()}"</span>
        </li>
      }
    </ul>
  </Details>
}
