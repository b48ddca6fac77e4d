{{today | date}}

Dear {{name}},

{{#if invoices | total amount | above 0}}
You have {{invoices | count}} {{#if invoices | count | is 1}}invoice{{else}}invoices{{/if}} open:
{{#each invoices}}
  - {{amount | money $}}, due {{due | date}}
{{/each}}

Please pay {{invoices | total amount | money $}}.
{{else}}
You have nothing to pay.
{{/if}}
