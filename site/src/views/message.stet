import avatar { Avatar }
import ../rules/drill { Case }
import ../rules/story { tell }
import ./cargo { Cargo }

pub view Message(case: Case) {
  story = tell(case.seed, case.job.lots)
  customer = story.customer

  <article class="paper message" aria-label="Customer's message">
    <header>
      <Avatar name={customer.person}/>
      <div><h2>{customer.person}</h2><small>{customer.company}</small></div>
      <span class="eyebrow">"No. {case.number}"</span>
    </header>
    <p>{story.greeting}</p>
    <p>{story.request}</p>
    <ul class="lots">
      for i, line in story.lines key i { <li>{line}</li> }
    </ul>
    <p>{story.closing}</p>
    <Cargo lots={case.job.lots}/>
  </article>
}
