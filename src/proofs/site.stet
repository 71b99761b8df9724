// Why another builder's leaving doesn't change who is due to open.
part of site

proof fn first_stays_first(names: [Name], gone: Name, opener: Str?) {
  claim if names.first_where(name => name != opener) is some(due) and due != gone {
    names.filter(name => name != gone).first_where(name => name != opener) == due
  }
}
