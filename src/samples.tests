// Sample data for the tests. The memories were packed by another program, and not by this one.
import codec
import json
import sha256
import ./layout { Layout, LayoutTable }
import ./memory

pub const old_table: Str = embed "../example/catalog/MX5/1.4/layout.json"
pub const example_table: Str = embed "../example/catalog/MX5/2.0/layout.json"
pub const example_firmware: [u8] = embed "../example/catalog/MX5/2.0/firmware.bin"
pub const tokens: Str = embed "../example/tokens"

// The image has three blocks, and its memory begins in the second.
pub const firmware: List<u8> = List.filled_by(2030, at => u8(at % 251))

pub const example_digest: Str = "0e63c059686d617623efb80a485202b7438eaf37e053ea71e6ec73cd1668b719"

pub fn digest_of(bytes: [u8]) -> Text { codec.hex(sha256.sha256(bytes)) }

// The example's table for 2.0, with the digest of this firmware.
pub fn table_for(bytes: [u8]) -> Text { example_table.replace(example_digest, digest_of(bytes)) }

pub const new_table: Text = table_for(firmware)

pub fn old_layout() -> Layout { read_layout(old_table) }

pub fn new_layout() -> Layout { read_layout(new_table) }

fn read_layout(text: Text) -> Layout {
  json.try_decode<LayoutTable>(text) else panic("a sample table can't be read")
}

pub fn unhex(hex: Text) -> List<u8> { codec.from_hex(hex) else panic("that isn't hex") }

// B1001 has zero -12.3 mg, span 1.00048828125, drift -2.5 ppm and reference 21.5 degC.
pub const old_b1001: Str = "ca014231303031000000ff858010ff0600d71755"
pub const new_b1001: Str = "ca024231303031000000000000200001f4cfffff3cf658011effffff8425edfc"

// This is the new B1001 with 01 02 03 in its unused bytes.
pub const littered_b1001: Str = "ca024231303031000000000000200001f4cfffff3cf658011e010203995aae56"

// This is B1001 calibrated again, to zero -9.8 mg, span 1.00067138671875 and reference 22 degC.
pub const old_retuned: Str = "ca014231303031000000ff9e8016ff0600dc17ef"
pub const new_retuned: Str = "ca0242313030310000000000002c0001b8d9ffff3cf660011effffff59fd1b22"

// B1002 has zero 4.7 mg, span 0.9979248046875, drift 12 ppm and reference 23 degC.
pub const old_b1002: Str = "ca014231303032000000002f7fbc04b000e6ae4b"
pub const new_b1002: Str = "ca02423130303200000000000078ff005c120000e02e70011effffff8a84c356"

// This is B1001 with drift 40 ppm and reference 21.3 degC, neither of which release 2.0 can hold.
pub const unfit_b1001: Str = "ca014231303031000000ff8580100fa000d5a766"

// This is B1001 with reference 21.4 degC, which isn't a whole number of sixteenths.
pub const imprecise_b1001: Str = "ca014231303031000000ff858010ff0600d60774"

// This is that B1001 in release 2.0, with reference rounded to 342 sixteenths.
pub const rounded_b1001: Str = "ca024231303031000000000000200001f4cfffff3cf656011efffffff444e7c6"

// The values of `imprecise_b1001`, packed by this program for any instrument.
pub fn imprecise_memory_of(serial: Text) -> Text {
  codec.hex(memory.build(old_layout(), serial, [-123, 32_784, -250, 214]))
}

// This is B1001 with drift 40 ppm and reference -0.1 degC.
pub const overflowing_b1001: Str = "ca014231303031000000ff8580100fa0ffff21b1"

// This is the new B1001 with reference 21.25 degC, which release 1.4 can't hold.
pub const cooler_b1001: Str = "ca024231303031000000000000200001f4cfffff3cf654011effffffffe52f8b"

// This is B1002 with span 0.998077392578125.
pub const old_retuned_b1002: Str = "ca014231303032000000002f7fc104b000e692b7"

pub const new_retuned_b1002: Str =
  "ca02423130303200000000000082ff005c120000e02e70011effffff8bd31779"

// This is B1002 with reference 23.1 degC, which release 2.0 can't hold.
pub const unfit_b1002: Str = "ca014231303032000000002f7fbc04b000e7be6a"

// This is B1002 with reference 21.4 degC, and then with that rounded to 342 sixteenths.
pub const imprecise_b1002: Str = "ca014231303032000000002f7fbc04b000d69818"
pub const rounded_b1002: Str = "ca02423130303200000000000078ff005c120000e02e56011effffffa1623687"
