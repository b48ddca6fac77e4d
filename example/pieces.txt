{{#piece address}}
{{address.street}}
{{#if address.unit}}Unit {{address.unit}}{{/if}}
{{address.city}}
{{/piece}}

{{#piece signature}}
Yours sincerely,
{{#with librarian}}{{name}}, {{role}}{{/with}}
{{/piece}}
