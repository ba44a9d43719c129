import ../targets { c, python }

fn parts_in(name: Str, target: Target) -> Text? {
  Parts { prefix, variable, path, rest, role } = try CallName(name, target).parts
  "{role}: {prefix}|{variable}|{path}|{rest}"
}

test parts_in {
  "self.items.append", python  => "receiver: |self|.items|.append"
  "db.write", python           => "receiver: |db||.write"
  "await dbs[i].write", python => "function: await |dbs||[i].write"
  "handlers[0]", python        => "function: |handlers||[0]"
  "(a or b).get", python       => none
  "dev.port->write", c         => "object: |dev||.port->write"
  "devs[0]->write", c          => "object: |devs||[0]->write"
  "dev->port.write", c         => "pointer: |dev||->port.write"
  "get().write", c             => "function: |get||().write"
}
