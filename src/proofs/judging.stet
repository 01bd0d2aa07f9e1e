part of judging

// What's in the listed areas can't move a cover. Two pages that differ only there get the same
// covers, in the same places and shades, as long as the same ones are solid. Nothing has to call
// this.
pub fn covers_ignore_listed(
  a: Page,
  b: Page,
  areas: [Area],
  thickness: Thickness,
) -> ProofOnly<Bool> {
  proved require agree_outside(a, b, hidden_rects(areas))
  claim result

  (first, second) = (covers_on(a, areas, thickness), covers_on(b, areas, thickness))
  listed = hidden_rects(areas)
  (tones, other_tones) = (tones_of(a, listed), tones_of(b, listed))
  proof tones_ignore_listed(a, b, listed, tones, other_tones)
  prove a.bounds() == b.bounds()
  drafts = draft_covers(areas, tones, thickness)
  prove first.size == drafts.size and second.size == drafts.size
  (ones, others) = (inspect_each(a, drafts), inspect_each(b, drafts))
  prove every at in 0..first.size {
    first[at].inspection == ones[at] and second[at].inspection == others[at]
  }

  for at in 0..first.size {
    if first[at].inspection.is_solid() != second[at].inspection.is_solid() {
      return proof_only(true)
    }
  }

  (outlines, other_outlines) = (outlines_of(drafts, ones), outlines_of(drafts, others))
  prove outlines == other_outlines
  around = surroundings_of(tones, a.bounds(), outlines, thickness, kept_rects(areas))
  openings = find_openings(drafts, outlines, tones, a.bounds(), kept_rects(areas), thickness)
  prove every at in 0..first.size {
    cover = judge(a.bounds(), drafts[at], ones[at], around[at], thickness)
    first[at]
      == if openings is some(found) { found.cut_out_of(cover, drafts[at], at) } else { cover }
  }

  prove every at in 0..first.size {
    cover = judge(a.bounds(), drafts[at], others[at], around[at], thickness)
    second[at]
      == if openings is some(found) { found.cut_out_of(cover, drafts[at], at) } else { cover }
  }

  prove every at in 0..first.size {
    first[at] == Cover { ..second[at], inspection: first[at].inspection }
  }

  (patches, other_patches) = (patches_of(first), patches_of(second))
  prove patches == other_patches
  (shades, other_shades) = (settle_shades(patches), settle_shades(other_patches))
  proof_only(
    first.size == second.size and shades == other_shades and every at in 0..first.size {
      first[at] == Cover { ..second[at], inspection: first[at].inspection }
    }
  )
}
