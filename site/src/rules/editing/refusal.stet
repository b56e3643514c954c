// Why a form can't be saved, in words for the person who filled it in.
pub data Refusal { message: Text }
