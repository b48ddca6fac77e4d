Dear {{name}},

Thank you for joining {{classes}}.
{{#if discount}}
We have taken off your discount of {{discount | money $}}.
{{/if}}
Your fee is {{fee | money $}}.
