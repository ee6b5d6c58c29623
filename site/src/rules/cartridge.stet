// The hardware. The first few banks are fixed, which means that they're always visible, one after
// another from address 0. All the other banks take turns in one window, just above those.
import json { Json }

pub const address_space = 0x10000

// The register that chooses a bank holds one byte.
pub const max_banks = 256

pub const bank_sizes: List<BankSize> = [1024, 2048, 4096, 8192, 16384, 32768]

pub type BankSize = Int where it is 1024 | 2048 | 4096 | 8192 | 16384 | 32768
pub type BankCount = Int where 0 <= it <= max_banks
pub type Bank = Int where 0 <= it < max_banks
pub type Address = Int where 0 <= it < address_space

// `address` is the one that the processor uses, and not an offset into the bank.
pub data Place { bank: Bank, address: Address }
pub Place is Json

pub data Cartridge { bank_size: BankSize, bank_count: BankCount, fixed_count: BankCount }
  where fixed_count < bank_count and (fixed_count + 1) * bank_size <= address_space

pub Cartridge is Json

pub fn Cartridge.capacity(self) -> Int { @bank_size * @bank_count }

// The most that can be visible at once: the fixed banks, and one switchable one.
pub fn Cartridge.bytes_in_view(self) -> Int { (@fixed_count + 1) * @bank_size }

pub fn Cartridge.is_fixed(self, bank: Int) -> Bool { bank < @fixed_count }

// The address of a bank's first byte.
pub fn Cartridge.start(self, bank: Bank) -> Int { min(bank, @fixed_count) * @bank_size }

// The address just past a bank's last byte.
pub fn Cartridge.end(self, bank: Bank) -> Int { @start(bank) + @bank_size }

// Whether `size` bytes from `place` on are all inside one bank.
pub fn Cartridge.holds(self, place: Place, size: Int) -> Bool {
  place.bank < @bank_count
    and @start(place.bank) <= place.address
    and size <= @end(place.bank) - place.address
}

// Whether `target` is sure to be visible while code in the bank `running` runs.
pub fn Cartridge.sees(self, running: Int, target: Int) -> Bool {
  target == running or @is_fixed(target)
}

// Only fixed code can switch a bank in, since any other would switch itself out.
pub fn Cartridge.may_fetch(self, running: Int, target: Int) -> Bool {
  @is_fixed(running) or @sees(running, target)
}

// Where a place is in the ROM image, which has every bank in order.
pub fn Cartridge.rom_offset(self, place: Place) -> Int {
  place.bank * @bank_size + place.address - @start(place.bank)
}

// The fixed banks lie one after another from address 0, and the one window is just above them. So
// two banks that can be visible at once never share an address.
pub proof fn there_is_one_window(cartridge: Cartridge, low: Bank, high: Bank) {
  require low < high < cartridge.bank_count
  claim cartridge.start(0) == 0 and cartridge.end(high) <= address_space
  claim cartridge.end(low) - cartridge.start(low) == cartridge.bank_size
  claim if low < cartridge.fixed_count {
    cartridge.end(low) == cartridge.start(low + 1) and cartridge.end(low) <= cartridge.start(high)
  } else {
    cartridge.start(low) == cartridge.start(high)
  }
}
