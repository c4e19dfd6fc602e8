import ../rules/drill { Case }
import ./what_if { WhatIf }
import ./working { Working }

// What's shown under a shipment once it has had its reply.
pub view Review(case: Case) {
  <div class="review">
    <Working job={case.job} answer={case.answer()}/>
    <WhatIf key={case.seed} job={case.job} answer={case.answer()}/>
  </div>
}
