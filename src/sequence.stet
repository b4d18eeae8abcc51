// Puts a page's panels into one sequence.
import ./insets { Hosts }
import ./page { Page }

// One panel of the sequence.
pub data Shot { panel: Int }

pub data Sequence { page_number: Int, shots: List<Shot>, hosts: Hosts }

pub fn of(page: Page, page_number: Int) -> Sequence {
  frames = page.frames()
  hosts = insets.hosts_of(frames)
  shots = insets.reading_order(frames, hosts).map(panel => Shot { panel })
  Sequence { page_number, shots, hosts }
}

pub fn Sequence.order(self) -> List<Int> { @shots.map(shot => shot.panel) }

// What the column and the warnings call a panel. 2.3 is the third one that's read on page 2.
pub fn Sequence.label(self, panel: Int) -> Text {
  turn = @shots.find_where(shot => shot.panel == panel) else panic("every panel has a shot")
  "{@page_number}.{turn + 1}"
}
