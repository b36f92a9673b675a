// Profiles each table in turn, from where the last run stopped, and saves its progress as it goes.
import ./database { Database, TableName }
import ./progress { Fingerprints, Links, Progress, Settings, is_current, is_disk_faithful }
import ./references { Source, Target }
import ./scanner { Scanner, Work }
import ./search { Knowledge }
import ./table_file { TableFile, Versions }
import ./tables { Table }

type Profiler {
  db: Database,
  tables: Fingerprints,
  settings: Settings,
  save_every: Duration,
  saved_at: MonotonicTime,
  // Each table's targets are read when they're first needed, and kept for the other tables.
  targets: Map<Text, List<Target>> = Map(),
}

// The targets that are kept are those of the tables that have this run's fingerprints.
spec fn Profiler.has_right_targets(self, versions: Versions) -> Bool {
  every name, targets in @targets {
    @tables.get(name) is some(fingerprint)
      and versions.get(fingerprint) is some(table)
      and references.are_the_targets(targets, table.columns, @settings.tolerance)
  }
}

// `table` is the one that `progress` is about, and all that's known so far is right.
spec fn Profiler.is_on_track(
  self,
  name: Str,
  table: Table,
  progress: Progress,
  versions: Versions,
) -> Bool {
  @has_right_targets(versions)
    and progress.settings == @settings
    and versions.get(progress.fingerprint) == table
    and progress.is_right(name, versions)
}

pub fn profile(folder: Path, settings: Settings, save_every: Duration) {
  claim before Database.save_findings(_, owner, findings) {
    every versions: Versions {
      if is_disk_faithful(versions) { findings.is_right(owner, versions) }
    }
  }

  // It passes over no table.
  claim if succeeds {
    last Database.fingerprints returned listed and every name, _ in listed {
      any Profiler.profile_table(used, done) returned _ {
        done == name and used.settings == settings
      }
    }
  }

  db = database.open_to_read(folder)
  _turn = db.lock_findings()
  tables = db.fingerprints()
  var profiler = Profiler { db, tables, settings, save_every, saved_at: Clock.monotonic() }
  for at, name in tables.keys() {
    invariant every passed in tables.keys()[..at] {
      any Profiler.profile_table(used, done) returned _ {
        done == passed and used.settings == settings
      }
    }

    invariant every versions: Versions {
      if is_disk_faithful(versions) { profiler.has_right_targets(versions) }
    }

    profiler.profile_table(TableName(name))
  }
}

fn Profiler.profile_table(edit self, name: TableName) {
  claim before Database.save_findings(_, owner, findings) {
    every versions: Versions {
      if is_disk_faithful(versions) and (old self).has_right_targets(versions) {
        findings.is_right(owner, versions)
      }
    }
  }

  claim every versions: Versions {
    if succeeds and is_disk_faithful(versions) and (old self).has_right_targets(versions) {
      @has_right_targets(versions)
    }
  }

  // It ends by saving a finished search, for the tables as they are now and the user's settings.
  claim if succeeds {
    last Database.save_findings(_, owner, findings) returned _
      and owner == name
      and findings.settings == old @settings
      and is_current(findings, name, old @tables)
      and last TableFile.read_table returned searched_table
      and findings.is_finished(searched_table, old @tables)
  }

  table = @db.open_unchanged(name, @tables).read_table()
  var progress = @resume(name)
  work = @search_rules(name, table, edit progress)
  searched = @search_references(name, table, edit progress)
  @save(name, progress)

  Console.print(
    "{name}: {work.disproved_by_sample.with_noun("rule")} disproved by a sample, "
      + "{work.scanned.with_commas()} scanned, {searched.with_noun("table")} searched for references"
  )
}

fn Profiler.resume(self, name: TableName) -> Progress {
  claim if succeeds {
    is_current(result, name, @tables) and result.table_name == name and result.settings == @settings
  }

  claim every versions: Versions {
    if succeeds and is_disk_faithful(versions) and versions.has(result.fingerprint) {
      result.is_right(name, versions)
    }
  }

  fresh = Progress { fingerprint: @tables[name], settings: @settings, table_name: name }
  reason = match @db.load_findings(name, @tables) {
    :nothing => return fresh
    // The search goes by size, so a new limit on the columns only changes where it stops.
    :current(saved) if saved.settings.tolerance == @settings.tolerance => {
      return Progress { ..saved, settings: @settings, table_name: name }
    }
    :current(_) => "they were for another tolerance"
    :misplaced => "they were for another table"
    :outdated => "the table has changed"
    :damaged => "they're damaged"
  }

  Console.print("{name}: discarded the saved findings, because {reason}")
  fresh
}

fn Profiler.search_rules(
  edit self,
  name: TableName,
  table: Table,
  edit progress: Progress,
) -> Work {
  claim before Database.save_findings(_, owner, findings) {
    every versions: Versions {
      if is_disk_faithful(versions)
          and (old self).is_on_track(name, table, old progress, versions) {
        findings.is_right(owner, versions)
      }
    }
  }

  claim every versions: Versions {
    if succeeds
        and is_disk_faithful(versions)
        and (old self).is_on_track(name, table, old progress, versions) {
      @is_on_track(name, table, progress, versions)
    }
  }

  claim if succeeds { progress.is_search_finished(table.columns.size) }

  if progress.is_search_finished(table.columns.size) { return Work {} }

  var knowledge = Knowledge(progress.search.findings), scanner = Scanner(table, @settings.tolerance)
  while not progress.is_search_finished(table.columns.size) {
    progress.search.step(table, edit knowledge, edit scanner)
    @save_if_due(name, progress)
  }

  scanner.work
}

// Returns the number of tables that it searched.
fn Profiler.search_references(
  edit self,
  name: TableName,
  table: Table,
  edit progress: Progress,
) -> Size {
  claim before Database.save_findings(_, owner, findings) {
    every versions: Versions {
      if is_disk_faithful(versions)
          and (old self).is_on_track(name, table, old progress, versions) {
        findings.is_right(owner, versions)
      }
    }
  }

  claim every versions: Versions {
    if succeeds
        and is_disk_faithful(versions)
        and (old self).is_on_track(name, table, old progress, versions) {
      @is_on_track(name, table, progress, versions)
    }
  }

  claim if succeeds {
    every other, _ in @tables { progress.links.has(other) }
  }

  claim if is_current(old progress, name, @tables) { is_current(progress, name, @tables) }

  unsearched = progress.unsearched_tables(@tables)
  if unsearched.is_empty() { return 0 }

  sources = table.columns.map(column => Source(column, @settings.tolerance))
  for at, other in unsearched {
    invariant every each, _ in @tables { progress.links.has(each) or unsearched[at..].has(each) }
    invariant every versions: Versions {
      if is_disk_faithful(versions)
          and (old self).is_on_track(name, table, old progress, versions) {
        @is_on_track(name, table, progress, versions)
      }
    }

    if not @targets.has(other) {
      @targets[other] =
        references.read_targets(@db.open_unchanged(TableName(other), @tables), @settings.tolerance)
    }

    found = references.find(table, sources, @targets[other], is_same_table: other == name)
    progress.links[other] = Links { fingerprint: @tables[other], references: found }
    @save_if_due(name, progress)
  }

  unsearched.size
}

fn Profiler.save_if_due(edit self, name: TableName, progress: Progress) {
  if Clock.monotonic() - @saved_at >= @save_every { @save(name, progress) }
}

fn Profiler.save(edit self, name: TableName, progress: Progress) {
  @db.save_findings(name, progress)
  @saved_at = Clock.monotonic()
}
