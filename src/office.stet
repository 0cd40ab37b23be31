// The rules that an office follows.
import ./directory { Directory, Name, Version }
import ./history { would_lower }
import ./messages { Reply, Request, Write }

pub type Office {
  pub readonly directory: Directory = Directory.new(),
  pub readonly newest: Version = 0,  // The latest write that it stored. It may have missed others.
}

pub spec fn Office.has_applied(self, write: Write, before: Office) -> Bool {
  before.newest <= @newest == write.version() and every name: Name {
    @directory.vote(name) == (write.vote(name) else before.directory.vote(name))
  }
}

pub spec fn Office.is_no_older_than(self, before: Office) -> Bool {
  every name: Name {
    @directory.vote(name).version >= before.directory.vote(name).version
  }
}

pub spec fn Office.has_handled(self, request: Request, before: Office, reply: Reply) -> Bool {
  match request {
    :gap_at(place) => self == before
      and reply is :gap(gap)
      and gap.spans(place)
      and every name: Name {
        if gap.vote(name) is some(vote) { vote == @directory.vote(name) }
      }
    :store(write) => @has_applied(write, before) and reply is :stored
    :contents | :repair(_) => @has_served(request, before, reply)
  }
}

// The same, for the requests that errands make.
pub spec fn Office.has_served(self, request: Request, before: Office, reply: Reply) -> Bool {
  :repair(offered) = request else return self == before and reply == :contents(@directory)
  if offered.version < before.newest or would_lower(offered.directory, before.directory) {
    return self == before and reply is :declined
  }

  @directory == offered.directory and @newest == offered.version and reply is :stored
}

pub fn Office.new() -> Office { Office {} }

pub fn Office.handle(edit self, request: Request) -> Reply? {
  claim (result is none) == (request is :store(write) and write.version() < old @newest)
  claim if result is some(reply) {
    @has_handled(request, old self, reply)
  } else {
    self == old self
  }

  // A deletion leaves no marker, and takes any ghosts in its gap with it.
  claim if request is :store(:gap(gap)) and result is not none {
    every entry in @directory.entries { not gap.covers(entry.name) }
  }

  match request {
    :gap_at(place) => :gap(@directory.gap_at(place))
    :store(write) => {
      // A write that was overtaken could undo a later one. It's safe to drop, since the editor
      // didn't start the later one until a majority had stored this one.
      if write.version() < @newest { return none }

      match write {
        :entry(entry) => @directory.store(entry)
        :gap(gap) => @directory.widen(gap)
      }

      @newest = write.version()
      :stored
    }
    :contents => :contents(@directory)
    :repair(offered) => {
      // A late repair would undo the edits since, and a late edit would undo the repair.
      if offered.version < @newest { return :declined }

      // A peer's snapshot may lack an edit that's only complete because this one stored it.
      if offered.directory.is_older_anywhere(@directory) { return :declined }

      @directory = offered.directory
      @newest = offered.version
      :stored
    }
  }
}
