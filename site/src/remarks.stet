// The remarks on a question, which anyone in the workshop can add to.
import avatar { Avatar }
import widgets/relative_time { RelativeTime }
import ../../src/remarks
import ../../src/threads { ShownRemark }

pub view Remarks(question_id: Text, remarks: List<ShownRemark>) {
  <div class="stack remarks">
    <h2>"Remarks"</h2>
    for remark in remarks {
      <div class="person remark">
        <Avatar name={remark.author}/>
        <div>
          <small>
            <b>{remark.author}</b> " · " <RelativeTime at={remark.written_at} is_past={true}/>
          </small>
          <p>{remark.text}</p>
        </div>
      </div>
    }
    <form
      class="row"
      key={question_id}
      on.submit={
        await Server.remarks.add(question_id, form)
        form.reset()
      }
    >
      <div>
        <input
          name="text"
          aria-label="Your remark"
          placeholder="Ask for details, or add what you know"
          autocomplete="off"
          required
        />
      </div>
      <button>"Add remark"</button>
    </form>
  </div>
}
