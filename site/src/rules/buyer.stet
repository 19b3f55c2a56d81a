// A buyer, and what a sample has to show before they'll take an orchard's fruit.
import json { Json }
import ./fruit { Percent }

// The most fruit in one sample. Packhouses usually dry ten or twenty.
pub const max_fruit = 100

pub type FruitCount = Int where 1 <= it <= max_fruit, "A sample has from 1 to 100 fruit."

// A limit for the weakest fruit that's above the average's is two figures typed the wrong way
// round.
pub data Limits { average: Percent, weakest: Percent, fruit: FruitCount }
  where 0 < weakest <= average

pub type BuyerId = distinct Text

pub data Buyer { key id: BuyerId, name: Text, limits: Limits }
Buyer is Json
