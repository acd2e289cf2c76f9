// The parts that all the printed pages share. A page is one file, and needs no other to be shown.

import markup
import ./diary { Label }
import ./pictures { Picture }

const style: Html = embed "style.html"

// Every page starts with this, which is how a later run knows that it may replace the file.
pub const opening: Html = `<!doctype html><html lang="en"><meta charset="utf-8"><meta name="generator" content="pet-calendar">`

pub const tick: Html = `<span class="tick"></span>`

pub fn whole(title: Str, body: Html) -> Html {
  """
    {opening}
    <title>{title}</title>
    {style}
    {body}

    """
}

pub fn header(title: Str, subtitle: Str) -> Html {
  "<header>{Picture.hamster.svg()}<div><h1>{title}</h1><p>{subtitle}</p></div></header>"
}

pub fn job_label(job: Label) -> Html {
  "<div class='job'>{job.picture.svg()}<span>{job.name}</span></div>"
}
