// The night's case files. Each returned plate and failed swab is a finding, which opens a new file
// unless it repeats a case that has one.
import ./cases { Case }
import ./inspector { Swab }
import ./ledger { Ledger, carried }
import ./traces { Trace, Traces }
import ./trail { is_real, is_unwashed }

// `found_again` has the times of the case's repeats, earliest first.
pub data File { case: Case, found_again: List<Int> = [] }

// Files a finding that has just been made, and returns the index of its file.
pub fn file_finding(edit files: List<File>, finding: Case, ledger: Ledger) -> Int {
  proved require finding.stands(ledger) and finding.count == ledger.entries.size
  proved require every file in files { file.case.stands(ledger) }
  claim is_filed_at(result, finding, old files, files, ledger)
  claim count_findings(files) == count_findings(old files) + 1
  claim every time: Int {
    is_this_swab = finding.cause is :swab(_) and finding.time == time
    swabs_filed_at(files, time)
      == swabs_filed_at(old files, time) + if is_this_swab { 1 } else { 0 }
  }

  // The cook is never given the wrong reason for a finding.
  claim files.get(result) is some(file) and explains(file.case, finding, ledger)

  if find_original(files, finding, ledger) is some(index) {
    files[index].found_again.push(finding.time)
    return index
  }

  files.push(File { case: finding })
  files.size - 1
}

// The index of the file whose case this finding would only tell again.
fn find_original(files: [File], finding: Case, ledger: Ledger) -> Int? {
  proved require 0 <= finding.count <= ledger.entries.size
  proved require every file in files { 0 <= file.case.count <= finding.count }
  claim (result is none) == every file in files { not repeats(finding, file.case, ledger) }
  claim if result is some(i) {
    0 <= i < files.size and repeats(finding, files[i].case, ledger)
  }

  if finding.cause is not :swab(:tool(_) | :hands) { return none }
  files.find_where(file => {
    is_ended = ledger.entries[file.case.count..finding.count].any(
      entry => entry.event is :wash(item) and item.thing() == finding.thing
    )
    file.case.cause == finding.cause
      and not is_ended
      and blamed(file.case, ledger) == blamed(finding, ledger)
  })
}

fn blamed(case: Case, ledger: Ledger) -> Traces {
  require 0 <= case.count <= ledger.entries.size

  ledger.traces_after(case.count, case.thing).intersection(case.banned)
}

// The rest of this file states the rules of filing, apart from the code.

// A finding repeats a case if both are swabs of the same tool, or of the apprentice's hands, with
// no wash of that in between, and they blame exactly the same traces. A plate never repeats.
spec fn repeats(finding: Case, earlier: Case, ledger: Ledger) -> Bool {
  :swab(spot) = finding.cause else return false
  spot is :tool(_) | :hands
    and earlier.cause == :swab(spot)
    and is_unwashed(ledger.entries, finding.thing, earlier.count, finding.count)
    and every trace: Trace {
      blames(finding, ledger, trace) == blames(earlier, ledger, trace)
    }
}

spec fn blames(case: Case, ledger: Ledger, trace: Trace) -> Bool {
  0 <= case.count <= ledger.entries.size
    and case.banned.has(trace)
    and carried(ledger.entries[..case.count], case.thing).has(trace)
}

// A repeat adds its time to the earlier case's file, and any other finding adds a file at the end.
// Nothing else changes.
spec fn is_filed_at(
  index: Int,
  finding: Case,
  before: [File],
  after: [File],
  ledger: Ledger,
) -> Bool {
  if every file in before { not repeats(finding, file.case, ledger) } {
    return index == before.size and after == before + [File { case: finding }]
  }

  original = before.get(index) else return false
  repeats(finding, original.case, ledger)
    and after.size == before.size
    and after[index].case == original.case
    and after[index].found_again == original.found_again + [finding.time]
    and every i, file in before { i == index or after[i] == file }
}

pub spec fn is_filed(found: Case?, before: [File], after: [File], ledger: Ledger) -> Bool {
  finding = found else return after == before
  any index: Int { is_filed_at(index, finding, before, after, ledger) }
}

// Whether a case's chains are the exact touches that caused a finding: there's one for each trace
// that the finding blames, and each is real as of that finding.
spec fn explains(case: Case, finding: Case, ledger: Ledger) -> Bool {
  case.stands(ledger)
    and (every trace: Trace {
      blames(case, ledger, trace) == blames(finding, ledger, trace)
    })
    and every chain in case.chains(ledger) {
      is_real(ledger.entries, finding.count, finding.thing, chain.trace, chain.links)
    }
}

// The ledger bears out every case, and none of them should have been filed as a repeat.
pub spec fn agree_with_ledger(files: [File], ledger: Ledger) -> Bool {
  (every file in files { file.case.stands(ledger) }) and every later in 0..files.size {
    every earlier in 0..later { not repeats(files[later].case, files[earlier].case, ledger) }
  }
}

// The files give each failed swab's time exactly once, as a case or as found again, and give no
// other time for a swab. A case is found again only later, and by a failed swab of the same thing.
pub spec fn agree_with_swabs(files: [File], swabs: [Swab]) -> Bool {
  is_each_told_once = every time: Int {
    failed = swabs.count(swab => swab.time == time and not swab.is_clean)
    failed <= 1 and swabs_filed_at(files, time) == failed
  }

  is_each_told_once and every file in files {
    every time in file.found_again {
      file.case.time <= time
        and file.case.cause is :swab(spot)
        and swabs.has(Swab { time, spot, is_clean: false })
    }
  }
}

spec fn swabs_filed_at(files: [File], time: Int) -> Int {
  files.count(file => file.case.time == time and file.case.cause is :swab(_))
    + files.sum(file => file.found_again.count(again => again == time))
}

pub spec fn count_findings(files: [File]) -> Int { files.sum(file => 1 + file.found_again.size) }

// No file has lost its place, its case or any of its times.
pub spec fn are_kept(before: [File], after: [File]) -> Bool {
  before.size <= after.size and every i, file in before {
    after[i].case == file.case and file.found_again.is_prefix_of(after[i].found_again)
  }
}
