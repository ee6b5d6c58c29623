// Reads the values that a person types, whether into a form or into a project's text.
import ../rules/cartridge { Address, Bank, BankSize, Cartridge, Place, address_space, max_banks }
import ../rules/piece { Alignment, ByteCount, Name, Rate, TripKind, max_rate }
import ./numbers { read_number }

pub data Mistake { message: Text }

fn mistake(message: Str) -> Mistake { Mistake { message } }

pub fn name(typed: Str) -> Name fails Mistake {
  Name.of(typed.trim())
    else fail mistake("A name is letters, digits and _, and doesn't begin with a digit.")
}

pub fn size(typed: Str) -> ByteCount fails Mistake {
  if read_number(typed) is some(number) and ByteCount.of(number) is some(valid) { return valid }
  fail mistake("A size is from 1 to 65,536 bytes, such as 1200, $4B0 or 2K.")
}

pub fn alignment(typed: Str) -> Alignment fails Mistake {
  if read_number(typed) is some(number) and Alignment.of(number) is some(valid) { return valid }
  fail mistake("An alignment is a power of two, up to 32,768.")
}

pub fn rate(typed: Str, kind: TripKind) -> Rate fails Mistake {
  if read_number(typed) is some(number) and Rate.of(number) is some(valid) { return valid }
  fail mistake("A {kind.name} happens from 1 to {max_rate.with_commas()} times a second.")
}

// Reads a bank and an address, as in 3:$2000.
pub fn place(typed: Str) -> Place fails Mistake {
  try_place(typed) else fail mistake("A place is a bank and an address, such as 3:$2000.")
}

fn try_place(typed: Str) -> Place? {
  (bank, some(address)) = typed.cut(':') else return none
  Place {
    bank: try Bank.of(try read_number(bank)),
    address: try Address.of(try read_number(address)),
  }
}

pub fn hardware(typed_count: Str, typed_size: Str, typed_fixed: Str) -> Cartridge fails Mistake {
  bank_count = read_number(typed_count) else 0
  if not (1 <= bank_count <= max_banks) {
    fail mistake("A cartridge has from 1 to {max_banks} banks.")
  }

  bank_size = BankSize.of(read_number(typed_size) else 0)
    else fail mistake("A bank is 1K, 2K, 4K, 8K, 16K or 32K.")
  fixed_count =
    read_number(typed_fixed) else fail mistake("Say how many banks are fixed, even if it's 0.")
  if fixed_count >= bank_count { fail mistake("At least one bank has to be switchable.") }
  if (fixed_count + 1) * bank_size > address_space {
    fail mistake("The fixed banks and one more have to fit in 64K of addresses.")
  }

  Cartridge { bank_size, bank_count, fixed_count }
}
