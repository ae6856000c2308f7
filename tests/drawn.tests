// Generated calls on items, for a tree of any language.

import syntax { Batch, Cursor, Kind, Node, Place }
import ./helpers { pick }

// The numbers pick among a tree's items, or its lists. `New` says what an added item is like.
pub type Change<New> = add(New, Target) | remove(u8) | move(u8, Target)
pub data Target { side: Side, number: u8 }
pub type Side = before | after | end

// The `New` of a test whose added items are all alike.
pub data Alike {}

// The nodes of one tree that calls may name.
pub data Choices<K: Kind> { lists: List<Cursor<K>>, items: List<Cursor<K>> }

pub type Call<K: Kind> = add(Node<K>, Place<K>) | remove(Cursor<K>) | move(Cursor<K>, Place<K>)

// Returns none if the tree has nothing for the change.
pub fn Choices.call<K: Kind, New>(self, change: Change<New>, make: fn(New) -> Node<K>) -> Call<K>? {
  match change {
    :add(new, target) => :add(make(new), try @place(target))
    :remove(item) => :remove(try pick(@items, item))
    :move(item, target) => :move(try pick(@items, item), try @place(target))
  }
}

// If there are no items, every target is the end of a list.
pub fn Choices.place(self, target: Target) -> Place<K>? {
  match (target.side, pick(@items, target.number)) {
    (:before, some(item)) => :before(item)
    (:after, some(item)) => :after(item)
    else => :end_of(try pick(@lists, target.number))
  }
}

pub fn Choices.places(self) -> List<Place<K>> {
  var places = @lists.map(list => Place<K>.end_of(list))
  for item in @items { places += [:before(item), :after(item)] }
  places
}

pub fn Call.add_to(self, edit batch: Batch<K>) {
  match self {
    :add(node, place) => batch.add_item(place, node)
    :remove(item) => batch.remove_item(item)
    :move(item, place) => batch.move_item(item, place)
  }
}
