.refusal { display: block; flex-basis: 100%; max-height: 25dvh; overflow-y: auto }
.refusal, .refusal :is(p, ul, li) { margin: 0 }
