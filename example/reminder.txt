{{! A library's reminder. The address and the signature are in pieces.txt. }}
{{date}}

{{name}}
{{> address}}

Dear {{name}},

Our records show that you still have {{#join loans}}"{{title}}"{{else}}no books{{/join}}.

{{#each loans}}
  - {{title}}, due on {{due}}{{#if renewals}} (renewals left: {{renewals}}){{/if}}
{{/each}}

Your balance is ${{balance}}.

{{#if holds}}
We're keeping {{holds}} for you. Please bring {{#join}}
  your card
  {{#if has_moved}}proof of your address{{/if}}
  {{#if is_child}}a parent{{/if}}
{{/join}}.
{{/if}}

{{> signature}}
