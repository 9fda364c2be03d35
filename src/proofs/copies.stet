// A lemma and an invariant for the claims on the nets.

part of copies

spec fn Copies.has_port_links(self, each: Instance, joins: [Link]) -> Bool {
  parent = each.parent else return true
  above = @instances.get(parent.instance) else return true
  inside = @circuits.get(each.sheet) else return true
  pins = @circuits[above.sheet].signals.subsheet_pins.get(parent.subsheet) else return true
  every text, pin in pins {
    if inside.signals.ports.get(text) is some(port) {
      is_linked(above.first_node + pin, each.first_node + port, joins)
    }
  }
}

pub proof fn nothing_else_joins(all: Copies) {
  require every each in all.circuits {
    each.signals.globals.size == 0 and each.signals.ports.size == 0
  }

  claim if all.nets() returns nets {
    every j, net in nets {
      every i in 0..j { nets[i] != net }
    }
  }

  if all.nets() returns nets {
    prove every a in 0..nets.size {
      every b in 0..nets.size { not all.are_joined(a, b) }
    }

    prove every j in 0..nets.size {
      every i in 0..j { nets[i] != nets[j] }
    } by {
      side = SpecSet<Int>().with_key(i)
      prove side.has(i) and not side.has(j)
    }
  }
}
