// Email addresses. A domain with ß or an umlaut has several spellings, which are one address.
