// A filter is one block or a chain of several, and each block has one of the four plain shapes.

import ./mapping { BlockShape, Mapping }
import ./requirements { Order }

pub data Block { shape: BlockShape, order: Order }

// What it takes to build a block: its mapping, its order, and the ripple that it may use.
pub data Plan { mapping: Mapping, order: Order, ripple_db: F64 }

// The shape of a whole filter.
pub type Shape = low_pass | high_pass | band_pass | band_stop | several_blocks

// A band-pass or a band-stop has two poles for each order.
pub fn Block.poles(self) -> Int { @order * @shape.poles_per_order }

pub fn Plan.block(self) -> Block { Block { shape: @mapping.shape, order: @order } }

pub fn whole_shape(blocks: [Block]) -> Shape {
  claim if blocks is [only] { result.name == only.shape.name } else { result is :several_blocks }

  [only] = blocks else return :several_blocks
  match only.shape {
    :low_pass => :low_pass
    :high_pass => :high_pass
    :band_pass => :band_pass
    :band_stop => :band_stop
  }
}

// Each section holds two poles, except for one that's left over.
pub spec fn Block.section_count(self) -> Int {
  match @shape {
    :low_pass | :high_pass => (@order + 1) / 2
    :band_pass | :band_stop => @order
  }
}
