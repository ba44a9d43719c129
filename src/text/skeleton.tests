import ../../targets { javascript }

fn holds_together(text: Str) -> Bool { Skeleton(text, javascript.dialect()).is_self_contained() }

test holds_together {
  "1.5"                   => true
  `"a \" + b"`            => true
  "[1, 2]"                => true
  "p->next.get(a + b)[0]" => true
  "(a + b)"               => true
  "größe"                 => true
  "-1"                    => false
  `"a" + "b"`             => false
  "f(a) + f(b)"           => false
  "(char)(65)"            => false
  "new Map()"             => false
  "x' + y"                => false
}
