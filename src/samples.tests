// Sample data for the tests. The memories were packed by another program, and not by this one.
import json
import ./layout { Layout, LayoutTable }

pub const old_table: Str = embed "../example/catalog/MX5/1.4/layout.json"
pub const new_table: Str = embed "../example/catalog/MX5/2.0/layout.json"

pub fn old_layout() -> Layout { read_layout(old_table) }

pub fn new_layout() -> Layout { read_layout(new_table) }

fn read_layout(text: Text) -> Layout {
  json.try_decode<LayoutTable>(text) else panic("a sample table can't be read")
}
