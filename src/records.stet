// The facts that the auditor supplies, once they've been read and checked.
import time { Date }
import ./spelling

pub type Money = Decimal(2)

// The name of a person or a project. Names are compared by `key`, and shown as `written`.
pub type Name { pub readonly written: Text, pub readonly key: Text }

pub fn Name.new(written: Str) -> Name {
  Name { written, key: spelling.person_or_project_key(written) }
}

pub data Order {
  id: Text,
  date: Date,
  supplier: Text,
  project: Name,
  description: Text,
  amount: Money,
  approver: Name,
  contract: Size?,  // The position, among the contracts, of the one that it cites.
} where amount >= 0  // A negative one could hide a split, since a part could exceed the whole.

// Both ends of the period are included, and a blank project means any. One with no ceiling only
// fixes prices.
pub data Contract {
  id: Text,
  supplier: Text,
  project: Name,
  ceiling: Money?,
  from: Date,
  until: Date?,
  approver: Name,
  signed: Date,
} where (ceiling else 0) >= 0

pub fn Contract.is_for_any_project(self) -> Bool { @project.key.is_empty() }

// The most that a person may approve in their own right. Both dates are included.
pub data Limit { holder: Name, amount: Money, from: Date, until: Date? }

// Both dates are included. With no cap, the giver lends all the authority that they have.
pub data Delegation { giver: Name, receiver: Name, cap: Money?, from: Date, until: Date }

// A tie between two suppliers, such as a shared owner. It holds both ways.
pub data Relation { supplier: Text, related_to: Text, reason: Text }

expect Name(" Ann  LEE").key == Name("ann lee").key
expect Name("Ann Lee").key != Name("Ann Leek").key
