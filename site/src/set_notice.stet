// Draws a notice in the lines that share/typeset.stet has broken it into.
import ../../share/typeset
import ../../share/typeset { Setting }
import ../../share/wording { Section, Wording }

pub view SetLines(setting: Setting) {
  <div class="set">
    for i, line in setting.heading key i { <div class="line heading">{line}</div> }
    for i, line in setting.body key i { <div class="line">{line}</div> }
  </div>
}

pub view SetNotice(wording: Wording, cuts: Size) {
  live setting = typeset.set(wording, cuts)

  <SetLines setting={@setting}/>
}

// It's two lines high.
pub view SectionHead(section: Section) { <div class="section-head">{section.title}</div> }

// One notice by itself, as it would look at the top of a column.
pub view Galley(wording: Wording, cuts: Size) {
  <div class="galley">
    <SectionHead section={wording.section}/>
    <SetNotice wording={wording} cuts={cuts}/>
  </div>
}
