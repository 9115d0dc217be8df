// The fields that describe a use for a certificate.
import editing { Draft }
import ../../share/certificates { Kind, Use }
import ./layout { Field }

pub view UseFields(edit draft: Draft<Use>, offered: List<Kind>) {
  <Field label="What it's for" value={edit @draft.name} required autofocus/>
  <div>
    <label>
      "Kind it needs"
      <select value={edit @draft.kind_id} required>
        <option value="">"Choose a kind"</option>
        for kind in offered { <option value={kind.id}>{kind.name}</option> }
      </select>
    </label>
  </div>
  <fieldset>
    <legend>"What happens to the copy"</legend>
    <label>
      <input type="radio" value="kept" checked={edit @draft.handling} required/> "It's kept"
    </label>
    <label>
      <input type="radio" value="returned" checked={edit @draft.handling}/> "It's returned"
    </label>
  </fieldset>
  if @draft.handling.returned.is_on() {
    <Field
      label="Days until it's back, or 0 if it's handed straight back"
      inputmode="numeric"
      value={edit @draft.handling.returned}
      required
    />
  }
}
