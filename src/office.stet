// The rules that an office follows.
import ./directory { Directory, Version }
import ./messages { Reply, Request }

pub type Office {
  pub readonly directory: Directory = Directory.new(),
  pub readonly newest: Version = 0,  // The latest write that it stored. It may have missed others.
}

pub fn Office.new() -> Office { Office {} }

pub fn Office.handle(edit self, request: Request) -> Reply? {
  match request {
    :gap_at(place) => :gap(@directory.gap_at(place))
    :store(write) => {
      // A write that was overtaken could undo a later one. It's safe to drop, since the editor
      // didn't start the later one until a majority had stored this one.
      if write.version() < @newest { return none }

      match write {
        :entry(entry) => @directory.store(entry)
        :gap(gap) => @directory.widen(gap)
      }

      @newest = write.version()
      :stored
    }
  }
}
